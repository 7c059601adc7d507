<svg xmlns="http://www.w3.org/2000/svg" viewBox="0 0 72 72" fill="none" stroke="#fff" stroke-opacity=".07">
  <path d="M36 0l10.5 10.5h15v15L72 36 61.5 46.5v15h-15L36 72 25.5 61.5h-15v-15L0 36l10.5-10.5v-15h15z"/>
</svg>
