.two-lines { display: grid; padding-block: 0.15rem; line-height: 1.3 }
.two-lines b { font-weight: 600 }
