.step-buttons { display: inline-flex; gap: 0.25rem }
.forecast { --gap: 0.5rem }
