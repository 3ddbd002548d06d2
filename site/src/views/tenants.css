.tenants { display: grid; grid-template-columns: repeat(auto-fill, minmax(min(100%, 10.5rem), 1fr)); gap: 0.5rem }

.person {
  display: flex;
  gap: 0.7rem;
  align-items: center;
  justify-content: start;
  min-height: 3.6rem;
  padding: 0.6rem 0.8rem;
  border: 1px solid var(--border);
  border-radius: 12px;
  background: var(--card);
  text-align: start;
  white-space: normal;
}

.person:hover { border-color: var(--input) }
.person > span:last-child { display: grid; line-height: 1.3; overflow-wrap: anywhere }

.swatches { display: flex; flex-wrap: wrap; gap: 0.5rem }
.swatches input { width: 1.8rem; height: 1.8rem; border: 0; border-radius: 50%; background: var(--fill); appearance: none }
.swatches input:checked { box-shadow: 0 0 0 2px var(--popover), 0 0 0 4px var(--fill) }
