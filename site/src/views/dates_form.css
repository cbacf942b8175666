form { display: grid; gap: 0.75rem; }
input { max-width: 14rem; }
.spans { display: flex; flex-wrap: wrap; gap: 0.4rem; }
.spans button { border-radius: 1rem; }
footer { display: flex; flex-wrap: wrap; gap: 0.5rem; justify-content: start; }
