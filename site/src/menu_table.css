.name { display: flex; flex-wrap: wrap; align-items: center; gap: 0.15rem 0.5rem; white-space: normal; overflow-wrap: anywhere }
