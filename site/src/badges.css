.met { justify-content: center; min-width: 4.25rem }
