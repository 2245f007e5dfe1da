.deductions { display: grid; grid-template-columns: repeat(auto-fit, minmax(17rem, 1fr)); gap: 1rem }
.deduction { display: flex; flex-direction: column; gap: 0.75rem }

.setting {
  display: flex;
  align-items: center;
  justify-content: space-between;
  gap: 1rem;
  margin-top: auto;
  padding-top: 0.75rem;
  border-top: 1px solid var(--border);
}

.points { display: flex; align-items: center; justify-content: end; gap: 0.5rem }
.points input { width: 4.5rem }

.stars-setting { display: grid; gap: 1rem }
.stars-setting :global(input) { max-width: 8rem }
.scale { display: grid; grid-template-columns: repeat(auto-fit, minmax(9rem, 1fr)); gap: 0.75rem; padding: 0; list-style: none }
.scale li { display: grid; margin: 0 }
