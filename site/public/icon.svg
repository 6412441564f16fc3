<svg xmlns="http://www.w3.org/2000/svg" viewBox="0 0 32 32">
  <path d="M14,29C8,23 1,19 1,12C1,4 11,3 14,10C17,3 27,4 27,12C27,19 20,23 14,29z" fill="#ff48b0"/>
  <path d="M15,31C14,16 19,3 31,1C32,13 27,22 17,26z" fill="#3866e4" style="mix-blend-mode:multiply"/>
</svg>
