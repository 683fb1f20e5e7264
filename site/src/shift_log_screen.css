.stage-cell { display: grid; padding-block: 0.15rem; line-height: 1.3 }
.stage-cell b { font-weight: 600 }
