.missed { height: auto; margin-block: 0.25rem; white-space: normal }
