.answer {
  --tone: var(--pass);
  display: flex;
  gap: 0.9rem;
  padding: 0.9rem 1.2rem;
  border: 1px solid color-mix(in srgb, var(--tone) 35%, var(--card));
  border-radius: var(--panel-radius);
  background: color-mix(in srgb, var(--tone) 10%, var(--card));
}

.answer.fails { --tone: var(--fail); }
.answer > :global(svg) { flex: none; width: 1.9rem; height: 1.9rem; color: var(--tone); }
h2 { margin: 0 0 0.15rem; font-size: 1.45rem; line-height: 1.3; }
p { margin: 0; }
button { margin-top: 0.5rem; border: 1px solid var(--tone); background: var(--card); }
.unused { margin-top: 0.5rem; padding-inline-start: 0.6rem; border-inline-start: 3px solid var(--fail); }
ul { margin: 0.3rem 0 0; padding-inline-start: 1.1rem; }
