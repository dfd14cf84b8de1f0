header { display: flex; flex-wrap: wrap; align-items: center; gap: 8px 12px }
hgroup { flex: 1 1 10rem; display: grid; gap: 0 }
h1 { margin: 0; font-size: 1.7rem; line-height: 1.15; overflow-wrap: anywhere }

.logo {
  display: grid;
  place-items: center;
  width: 44px;
  height: 44px;
  border-radius: 10px;
  background: var(--work);
  color: var(--on-work);
  font-size: 1.4rem;
}

.commands { display: flex; align-items: center; gap: 4px }
.example { margin: 0 12px 0 0; font-size: 0.85rem }
