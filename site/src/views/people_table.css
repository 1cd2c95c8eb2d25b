.name { display: inline-flex; align-items: center; gap: 0.6rem; font-weight: 600 }
.waiting { display: inline-flex; flex-wrap: wrap; align-items: center; gap: 0.25rem }
