svg { display: block; width: 100%; max-width: 13.5rem; margin-inline: auto; overflow: visible }
.back { fill: #e4eaf0 }
.wall { fill: #3c5a78 }
.tote-number rect { fill: #3c5a78; stroke: var(--paper); stroke-width: 2 }
.tote-number text { fill: white; font-size: 21px; font-weight: 700; text-anchor: middle }

.layer { transition: translate 0.4s ease-in-out; animation: drop-in 0.3s ease-in }
.case { transition: scale 0.3s }
.crushed .case { scale: 1 0.58 }
.crushed :global(.piece) { transform: skewX(-24deg) }
.crushed :global(g:nth-child(even) > .piece) { transform: skewX(20deg) rotate(-7deg) }

.tag { translate: 0 -14px; transition: translate 0.3s }
.tag rect { fill: var(--paper); stroke: #22282e55; stroke-width: 0.8 }
.tag text { fill: var(--ink); font-size: 11.5px; font-weight: 600; text-anchor: middle }
.is-fragile .tag rect { stroke: var(--ink); stroke-dasharray: 2.5 2 }
.is-heavy .tag rect { fill: #363d45 }
.crushed .tag { translate: 0 -8.5px; rotate: -0.5deg }
.crushed .tag rect { fill: var(--stamp-red); stroke: none }
.is-heavy .tag text, .crushed .tag text { fill: white }

@keyframes drop-in {
  from { translate: 20px 10px; opacity: 0 }
}
