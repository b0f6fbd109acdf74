fieldset .row { gap: 0.5rem 1.5rem }
.required { display: grid; gap: 0.4rem }
