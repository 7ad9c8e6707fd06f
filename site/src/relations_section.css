.relations { --gap: 2rem }
.topic { --gap: 0.75rem; overflow-wrap: anywhere }

/* A long list scrolls, so that the topics after it stay in reach. */
.topic :global(.list) { max-height: 24rem; overflow-y: auto }

@media (width < 52rem) {
  .forms { order: -1 }
}
