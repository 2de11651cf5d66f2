.window {
  grid-area: window;
  display: grid;
  grid-template-columns: minmax(0, 1fr);
  justify-items: center;
  gap: 0.3rem;
  width: 100%;
}

svg {
  width: min(100%, clamp(13rem, 100vh - 31.5rem, 21rem));
  border-radius: 50%;
  box-shadow: 0 0 60px #f0a04030;
}

.stone { fill: #0b0e14; stroke: #6c7686; stroke-width: 5 }

.pane-open, .key-open { --glass: #223d66; --pale: #294775; --deep: #1c3356 }
.pane-must_pass, .key-must_pass { --glass: #f8cd5c; --pale: #ffe08a; --deep: #efb740 }
.pane-must_fail, .key-must_fail { --glass: #c6423f; --pale: #d6564a; --deep: #b3353f }

.pane { fill: var(--glass); fill-rule: evenodd; stroke: #0b0e14; stroke-width: 1.3; cursor: pointer }
.tint-1 { fill: var(--pale) }
.tint-2 { fill: var(--deep) }
.pane:hover { fill: color-mix(in srgb, var(--glass) 60%, white) }
.pane-must_pass, .pane-must_fail { animation: kindle 1s backwards }
.chosen { fill: none; stroke: white; stroke-width: 2; stroke-linejoin: round; pointer-events: none }

figcaption {
  display: flex;
  flex-wrap: wrap;
  justify-content: center;
  gap: 0 0.6rem;
  margin-inline: -0.9rem;
  color: var(--moonlight);
  font-size: 0.875rem;
  white-space: nowrap;
}

.key::before {
  content: "";
  display: inline-block;
  width: 0.6rem;
  height: 0.75rem;
  margin-right: 0.3rem;
  border: 1px solid #fff4;
  border-radius: 50% 50% 0 0;
  background: var(--glass);
}

@keyframes kindle {
  0% { fill: #223d66 }
  30% { fill: white }
}

@media (width < 42rem) {
  svg { width: min(100%, 12rem) }
  figcaption { gap: 0.5rem; font-size: 0.8rem }
}
