.forms, .new-form { grid-column: 1 / -1; display: flex; flex-direction: row; gap: 0.375rem; margin: 0; padding: 0; }
.forms { flex-wrap: wrap; list-style: none; }
.new-form .input { flex: 1; }

li {
  display: flex;
  align-items: center;
  margin: 0;
  padding-inline-start: 0.5rem;
  border-radius: 1rem;
  background: var(--form);
  color: var(--background);
  font-size: 0.8125rem;
  font-weight: 600;
}

li button { display: grid; place-items: center; width: 24px; height: 26px; border-radius: 1rem; color: inherit; }
li button:hover { background: #0003; }
