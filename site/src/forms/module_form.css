fieldset .row { gap: 0.5rem 1.5rem }
