.answer-keys { display: inline-flex; gap: 0.15em }
