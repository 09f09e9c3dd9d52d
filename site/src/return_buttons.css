button { flex-shrink: 1; white-space: normal; overflow-wrap: anywhere }
