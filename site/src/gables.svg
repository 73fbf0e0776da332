<svg xmlns="http://www.w3.org/2000/svg" viewBox="0 0 300 76" width="300" height="76">
  <!-- A row of canal houses, which repeats along the foot of the board's banner. -->
  <path fill="#2b4f96" d="M0 76V34h6v-8h6v-8h6v-8h10v8h6v8h6v8h6v42z M49 76V42l20-20 20 20v34z
    M92 76V32q13 0 13-16a11 11 0 0 1 22 0q0 16 13 16v44z M143 76V40h-1v-5h56v5h-1v36z
    M200 76V30q12 0 12-10V8l10-6 10 6v12q0 10 12 10v46z M247 76V48l20-20v-8h10v8l20 20v28z"/>
  <path stroke="#17356e" stroke-width="7" stroke-dasharray="11 7" d="M14 42v30M32 42v30M23 24v11
    M61 48v11M77 48v11M105 42v30M127 42v30M116 20v11M155 44v30M170 44v30M185 44v30
    M212 40v30M232 40v30M222 16v11M262 54v11M282 54v11"/>
</svg>
