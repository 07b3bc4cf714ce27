.free-days { display: flex; flex-wrap: wrap; align-items: center; gap: 0.4rem 0.7rem; margin-bottom: 0.7rem; outline: 0 }
.free-days > div { display: contents }
.free-days p { flex: 1 1 9rem; margin: 0; color: var(--muted-foreground); font-size: 0.85rem; line-height: 1.3; overflow-wrap: anywhere }
.free-days .left-free { flex-basis: 100% }
.free-days span { display: inline-block }
.free-days b { color: var(--foreground) }

ol { margin: 0; padding: 0; list-style: none }

li {
  display: grid;
  grid-template-columns: 7.2rem minmax(0, 1fr) auto;
  margin: 0;
  color: var(--muted-foreground);
  font-size: 0.82rem;
  line-height: 1.9rem;
}

/* The titles hang off a line, which is solid for a stay and dotted between stays. */
.title { padding-left: 0.9rem; border-left: 3px dotted var(--border); overflow-wrap: anywhere }

[data-kind="stay"] { color: var(--foreground); line-height: 2.7rem }
[data-kind="stay"] .title { border-left: 3px solid var(--indigo); font-family: var(--font-heading); font-size: 1.15rem }
[data-kind="free"] { font-style: italic }
.chance { color: var(--primary-text); font-size: 0.9rem; font-weight: 600 }
.badge { font-family: var(--font-sans); vertical-align: middle }
