.limit { font-size: 21px }
.depth { font-size: 19px; fill: #fff }

/* A phone's map is small, so the figures fill their signs. */
@media (max-width: 600px), (min-width: 560px) and (max-width: 1000px) and (max-height: 500px) {
  .limit { font-size: 25px; translate: 0 1px }
  .depth { font-size: 23px; translate: 0 1.5px }
}
