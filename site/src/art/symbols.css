.limit { font-size: 21px }
.depth { font-size: 19px; fill: #fff }
