li > b { white-space: nowrap }
