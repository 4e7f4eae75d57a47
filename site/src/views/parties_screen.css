.party-table :is(input, select, .tagged) { width: 100%; min-width: 0 }
