<svg xmlns="http://www.w3.org/2000/svg" viewBox="0 0 16 16" shape-rendering="crispEdges">
  <path fill="#3a367a" d="M0 0h16v16H0z"/>
  <path fill="#62ba5e" d="M2 5h12v8h-2v2H4v-2H2z"/>
  <path fill="#18122e" d="M1 4h14v3h-2V6H3v1H1zM5 8h2v2H5zM9 8h2v2H9z"/>
  <path fill="#fff2d6" d="M2 2h12v3H2z"/>
  <path fill="#5cd4ee" d="M3 2h10v2H3z"/>
  <path fill="#ffc44a" d="M5 11h6v2H5z"/>
</svg>
