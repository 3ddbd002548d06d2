.welcome {
  display: flex;
  flex-wrap: wrap;
  gap: 0.5rem 1rem;
  align-items: center;
  max-width: none;
  margin-block: -0.75rem 1.25rem;
  padding: 0.55rem 0.6rem 0.55rem 1rem;
  border-radius: 12px;
  background: var(--primary);
  color: var(--primary-foreground);
}

.welcome span { flex: 1 1 18rem }
.welcome button { align-self: center; background: var(--card); color: var(--foreground) }

@media print {
  .welcome { display: none }
}
