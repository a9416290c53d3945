.ending { padding-block: 1rem; text-align: center }
.rating { font-size: 2.6rem; line-height: 1 }
.again { display: grid; grid-template-columns: 1fr 1fr; gap: 0.4rem }

@media (prefers-reduced-motion: no-preference) {
  .rating { animation: rise 0.6s cubic-bezier(0.3, 1.8, 0.5, 1) }
}

@keyframes rise { from { scale: 0.3; opacity: 0 } }
