.sizes { display: grid; grid-template-columns: repeat(3, minmax(0, 1fr)); align-items: end; gap: 0.5rem 0.6rem; margin-top: 0.6rem; }

/* The words take their room from the drawing, so they can't move a control that's being clicked. */
.guide { display: flex; flex-direction: column; height: 15rem; margin-top: 0.4rem; }
