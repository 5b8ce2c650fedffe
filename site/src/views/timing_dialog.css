.when { display: flex; flex-wrap: wrap; align-items: end; gap: 0.6rem }
.when label { flex: 1; min-width: 10rem }

.consequences { display: grid; grid-template-columns: repeat(auto-fit, minmax(14rem, 1fr)); gap: 0.6rem }
