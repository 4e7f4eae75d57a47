.wishes { display: grid; gap: 0.4rem }
.wish { display: flex; flex: 1; align-items: center; gap: 0.5rem }
.wish span { flex: 1 }
.offers { display: flex; flex-wrap: wrap; gap: 0.3rem }
