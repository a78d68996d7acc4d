.batches {
  display: grid;
  grid-template-columns: repeat(auto-fill, minmax(min(20rem, 100%), 1fr));
  gap: 0.9rem;
}

#legend b { color: var(--green); font-size: 1.2em; font-style: normal; }

.morning { display: grid; justify-items: center; gap: 0.3rem; margin-top: 0.7rem; }
