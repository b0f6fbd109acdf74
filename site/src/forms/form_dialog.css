/* Delete stays well away from Save. */
footer .danger { margin-inline-end: auto }
