.stars { color: var(--lamp); white-space: nowrap; }
