.board { display: grid; grid-template-columns: repeat(auto-fill, minmax(min(18rem, 100%), 1fr)); gap: 1rem }
.card { display: flex; flex-direction: column; gap: 0.6rem; padding: 1rem }
.unplaced { border-style: dashed; background: none; box-shadow: none }
header { display: flex; align-items: center; gap: 0.5rem; min-height: 2rem }
.members { flex: 1; min-height: 3rem }
.student { display: flex; flex: 1; align-items: center; gap: 0.5rem; min-width: 0 }
.student > div { display: grid; flex: 1; overflow-wrap: anywhere }
.deal select { flex: none; width: auto }
