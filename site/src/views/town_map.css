.map { --crosstown: #5fc2d6; --owl: #d98fc0; margin: 0; overflow: hidden; background: #101a2c }
svg { display: block; width: 100%; height: auto }

/* The zoom buttons go where there are no shelters to cover. */
.map :global(div:has(> button)) { inset: .4rem .4rem auto auto; flex-direction: column }

figcaption { display: flex; flex-wrap: wrap; gap: 0 1rem; margin: 0; padding: .4rem 1.25rem; border-top: 1px solid var(--line); font-size: .8rem }
figcaption :first-child { margin-inline-end: auto }
.key::before { content: ""; display: inline-block; width: 1.1rem; margin-inline-end: .4rem; border-top: 2px solid var(--key); vertical-align: middle }
.crosstown { --key: var(--crosstown) }
.owl { --key: var(--owl) }
.second { --key: #dfe7f5 }

polyline { fill: none; stroke: var(--lamp); stroke-width: 5; stroke-linecap: round; stroke-linejoin: round }
.walked { stroke-dasharray: 0 9; animation: march 1s linear infinite }
.fallback polyline { stroke: #dfe7f5; stroke-width: 3; animation: none }
@keyframes march { to { stroke-dashoffset: -9 } }
@media (prefers-reduced-motion: reduce) { .walked { animation: none } }

text { text-anchor: middle }
.name { fill: #e6ecf8; stroke: #101a2c; stroke-width: 4; stroke-linejoin: round; paint-order: stroke; font-size: 13px }
.mark { fill: var(--night); font-size: 12px; font-weight: 700 }
.house { fill: var(--tint); stroke: #101a2c; stroke-width: 1.5; stroke-linejoin: round; transition: fill .4s }
.glow { fill: var(--tint); opacity: .3; filter: blur(5px); transition: opacity .4s }

.lit { --tint: #f3dcae }
.current { --tint: var(--lamp) }
.current .glow { opacity: .8 }
.current .house, .current .mark { scale: 1.25 }
.current .name { fill: var(--lamp); font-size: 15px; font-weight: 700; translate: 0 -3px }
.unlit { --tint: #3a4969 }
.unlit .glow, .refuge .glow { opacity: 0 }
.unlit .name { fill: #8494b3 }
.ours, .theirs { --tint: var(--good) }
.ours .name, .theirs .name { fill: var(--good); font-weight: 700 }
.refuge { --tint: #8fb4e8 }
.refuge .name { fill: #8fb4e8 }

/* A phone's map is small, so only the names that matter are drawn, and larger. */
@media (max-width: 40rem) {
  .name { font-size: 19px }
  .current .name { font-size: 23px }
  .house, .mark { scale: 1.3 }
  .unlit .name { display: none }
  .map :global(div:has(> button) > button:is(:disabled, [aria-disabled="true"])) { display: none }
}
