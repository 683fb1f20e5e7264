.person { display: flex; align-items: center; gap: 0.75rem; padding-block: 0.25rem }
.person small { display: block; font-weight: normal }
.role { margin-inline-end: 0.5rem; text-transform: capitalize }
