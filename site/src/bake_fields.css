.usuals { display: grid; grid-template-columns: repeat(auto-fit, minmax(4.4rem, 1fr)); gap: 0.4rem }
.usuals .tile { justify-items: center; padding: 0.6rem 0; font-size: 0.8rem }
.usuals :global(svg) { width: 1.6rem; height: 1.6rem; color: var(--primary-text) }

.pair { display: grid; grid-template-columns: repeat(auto-fit, minmax(13rem, 1fr)); gap: 1rem; align-items: start }

.stepper { display: grid; grid-template-columns: 1fr auto auto; gap: 0.4rem; align-items: start }
.stepper button { width: 3rem; margin-top: calc(1lh + 0.375rem) }

.heat-field p { display: flex; justify-content: space-between; margin-bottom: 0.4rem; font-weight: 500 }
.heat-field output { color: var(--primary-text); font-weight: 700 }
