.hero {
  display: grid;
  grid-template-columns: repeat(auto-fit, minmax(min(100%, 22rem), 1fr));
  gap: 2rem 4rem;
  align-items: center;
  padding: clamp(1.5rem, 4vw, 3rem);
  padding-bottom: 6.5rem;
  border-radius: calc(var(--radius) * 2);
  background: url(./gables.svg) bottom left / auto 76px repeat-x, #17356e;
  color: white;
  margin-bottom: 1rem;
}
.hero h1 { font-size: clamp(2rem, 4.5vw, 3rem); line-height: 1.1; color: inherit }
.hero p { margin-top: .75rem; font-size: 1.1rem; color: #d3def3 }

.steps { display: grid; gap: 1.1rem; margin: 0; padding: 0; list-style: none; counter-reset: step }
.steps li { display: grid; grid-template-columns: auto 1fr; column-gap: 1rem; color: #d3def3 }
.steps b { color: white }
.steps li::before {
  counter-increment: step;
  content: counter(step);
  grid-row: span 2;
  width: 2.25rem;
  height: 2.25rem;
  border: 1px solid #8fa8d8;
  border-radius: 50%;
  font: 1.15rem / 2.15rem var(--font-letter);
  text-align: center;
}

.plan-cards { display: grid; grid-template-columns: repeat(auto-fill, minmax(min(100%, 24rem), 1fr)); gap: 1rem }
.plan-card { display: flex; flex-direction: column; align-items: start; gap: .6rem }
.plan-card h3 a:not(:hover) { text-decoration: none }
.plan-card footer { width: 100%; margin-top: auto; padding-top: .4rem }
