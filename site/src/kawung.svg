<svg xmlns="http://www.w3.org/2000/svg" viewBox="0 0 40 40">
  <!-- One tile of kawung, a Javanese batik pattern. -->
  <path fill="#fff" fill-opacity=".16" d="M0 0A20 20 0 0 1 20 20A20 20 0 0 1 0 0M40 0A20 20 0 0 1 20 20A20 20 0 0 1 40 0M0 40A20 20 0 0 1 20 20A20 20 0 0 1 0 40M40 40A20 20 0 0 1 20 20A20 20 0 0 1 40 40"/>
</svg>
