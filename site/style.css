@import "stet/look";

@palette { color: #ff2e9a }

.app {
  max-width: 1560px;
  margin-inline: auto;
  padding: 0 1.25rem 3rem;
}

h1 {
  font-size: 1.45rem;
  white-space: nowrap;

  em {
    color: #ffe3f2;
    text-shadow: 0 0 0.15em #ff2e9a, 0 0 0.5em #ff2e9a, 0 0 1em #ff2e9a;
  }
}

.stage {
  position: relative;
  overflow: hidden;
  border-radius: 12px;

  svg { display: block; width: 100% }
}

/* A tube goes dark only twice as it strikes, which keeps it under three flashes a second. */
@keyframes flicker {
  0% { opacity: 0 }
  8% { opacity: 0.8 }
  16% { opacity: 0.1 }
  42% { opacity: 1 }
  54% { opacity: 0.3 }
  66%, 100% { opacity: 1 }
}

@media (prefers-reduced-motion: no-preference) {
  .flicker { animation: flicker 900ms step-end backwards }
}
