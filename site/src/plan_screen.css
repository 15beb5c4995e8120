.step-buttons { display: inline-flex; gap: 0.25rem }
