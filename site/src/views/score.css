b { container-type: inline-size }

/* In the widest of the headings' fonts, a digit is 0.7em wide and a minus sign is 0.84em. */
span { font-size: min(1em, 100cqw / (0.7 * var(--length) + 0.2)); white-space: nowrap }
