ol {
  display: grid;
  grid-template-columns: repeat(auto-fit, minmax(min(13rem, 100%), 1fr));
  gap: 0.6rem;
  margin: 0;
  padding: 0;
  list-style: none;
  contain-intrinsic-block-size: auto 10rem;
}

/* The empty list keeps the height that it last had, so that the pictures below it hold still. */
.waiting { content-visibility: hidden; }
.unneeded { visibility: hidden; }

/* On a phone the summary always has a line of its own, so that its length moves nothing. */
@media (max-width: 30rem) {
  header p { width: 100%; }
}

ol > li {
  display: flex;
  flex-direction: column;
  gap: 0.3rem;
  margin: 0;
  padding: 0.6rem 0.75rem 0.7rem;
  border: 1px solid var(--border);
  border-radius: 8px;
}

ol > li > button { align-self: start; margin-top: auto; }

.kiosk { display: flex; gap: 0.5rem; align-items: start; justify-content: space-between; }
.kiosk button { flex: none; }
strong { white-space: nowrap; }
