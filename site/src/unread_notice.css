.unread {
  display: flex;
  flex-wrap: wrap;
  align-items: center;
  gap: 0.5rem;
  padding: 0.5rem 0.75rem;
  border: 1px solid var(--alarm);
  border-radius: 0.6rem;
  background: white;
}

p { flex: 1 1 16rem; margin: 0; font-weight: 600 }
