ol {
  display: grid;
  grid-template-columns: repeat(auto-fit, minmax(min(13rem, 100%), 1fr));
  gap: 0.6rem;
  margin: 0;
  padding: 0;
  list-style: none;
}

ol > li {
  display: flex;
  flex-direction: column;
  gap: 0.3rem;
  margin: 0;
  padding: 0.6rem 0.75rem 0.7rem;
  border: 1px solid var(--border);
  border-radius: 8px;
}

ol > li > button { align-self: start; margin-top: auto; }

.kiosk { display: flex; gap: 0.5rem; align-items: start; justify-content: space-between; }
.kiosk button { flex: none; }
