.latest {
  display: grid;
  gap: .4rem;
  align-content: start;
  justify-items: start;
  border: 0;
  color: #fff;
  background: linear-gradient(160deg, #1c5d7a, #123c50);
}
h2, p { margin: 0 }
.level { font: 700 3.75rem / 1.1 var(--font-heading) }
.trend { display: flex; gap: .5rem; align-items: center; font-weight: 600 }
.taken { color: #cfe4ee }
.badge { color: #4a3000; background: #ffdf94 }
