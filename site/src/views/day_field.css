div > :global(input) { width: 100% }
