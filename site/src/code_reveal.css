.reveal { width: 100%; min-height: 3rem; font-size: 1.05rem }
.revealed {
  display: flex;
  gap: 1rem;
  align-items: center;
  justify-content: space-between;
  padding: .5rem 1rem;
  border-radius: var(--radius);
  background: var(--selected);
}
output { font-size: 2.25rem; font-weight: 700; overflow-wrap: anywhere }
