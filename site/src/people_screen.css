.person { display: flex; align-items: center; gap: 0.75rem; padding-block: 0.25rem }
.person small { display: block; font-weight: normal }
.role { margin-inline-end: 0.5rem; text-transform: capitalize }

/* A browser's drop-down can't wrap, and would be as wide as its longest name. */
select { max-width: calc(100vw - 4rem); text-overflow: ellipsis }
