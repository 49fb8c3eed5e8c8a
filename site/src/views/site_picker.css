.site-picker { width: min(36rem, 100vw - 20px); max-width: none }
h2, p { margin: 0 }
.caution { color: var(--amber) }
ul { display: grid; gap: 8px; margin: 12px 0; padding: 0; list-style: none }
li { margin: 0 }
footer { display: flex; justify-content: end }

.site { display: flex; align-items: center; gap: 12px; width: 100%; padding: 8px 12px 8px 8px; border: 1px solid var(--line); border-radius: 12px; background: var(--well); text-align: left; white-space: normal; cursor: pointer }
.site:hover { border-color: var(--amber) }
.about { display: grid; flex: 1; line-height: 1.35 }
.about small { color: var(--dim) }

.postcard {
  flex: none;
  width: 64px;
  height: 60px;
  border-radius: 8px;
  background:
    radial-gradient(circle at 32% 42%, #fff6e2 4px, transparent 5px),
    radial-gradient(90% 45% at 75% 105%, var(--hills) 98%, transparent),
    radial-gradient(70% 35% at 10% 105%, var(--hills) 98%, transparent),
    linear-gradient(var(--zenith), var(--haze) 55%, var(--horizon) 85%);
}

.postcards { display: flex; flex: none; gap: 1px; width: 64px; overflow: hidden; border-radius: 8px }
.postcards .postcard { flex: 1; border-radius: 0; background-position: right; background-size: 64px }

@media (max-width: 480px) {
  .site { flex-wrap: wrap; row-gap: 4px }
  .about { flex-basis: 60% }
  .record { margin-left: 76px }
}
