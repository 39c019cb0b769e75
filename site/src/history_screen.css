.timeline { margin: 0; margin-top: 1.5rem; padding: 0; list-style: none }
.timeline > li {
  position: relative;
  display: grid;
  gap: .3rem;
  margin: 0 0 0 .4rem;
  padding: 0 0 1.5rem 1.5rem;
  border-left: 2px solid var(--border);
}
.timeline > li:last-child { border-color: transparent }
.timeline > li::before {
  content: "";
  position: absolute;
  top: 0;
  left: calc(-.45rem - 1px);
  width: .9rem;
  height: .9rem;
  border-radius: 50%;
  background: var(--primary);
}
.timeline > li > .row { margin-top: -.35rem }
.timeline p { margin: 0 }
.change { display: grid; grid-template-columns: 9.5rem 1fr; align-items: start }
