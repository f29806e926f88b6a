.ramp-list { font-size: 1.25rem; line-height: 2 }
