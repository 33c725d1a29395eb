<svg xmlns="http://www.w3.org/2000/svg" viewBox="0 0 800 500" preserveAspectRatio="none">
  <filter id="rings" x="0" y="0" width="100%" height="100%" color-interpolation-filters="sRGB">
    <feTurbulence type="fractalNoise" baseFrequency="0.0011 0.011" numOctaves="2" seed="11"/>
    <feColorMatrix values="0 0 0 0 0.62  0 0 0 0 0.39  0 0 0 0 0.16  1 0 0 0 0"/>
    <feComponentTransfer>
      <feFuncA type="table" tableValues="0 .05 .3 0 .05 .3 0 .05 .3 0 .05 .3 0 .05 .3 0 .05 .3 0 .05 .3 0 .05 .3 0 .05 .3 0 .05 .3 0 .05 .3 0 .05 .3 0"/>
    </feComponentTransfer>
  </filter>
  <filter id="fibers" x="0" y="0" width="100%" height="100%" color-interpolation-filters="sRGB">
    <feTurbulence type="fractalNoise" baseFrequency="0.008 0.6" numOctaves="2" seed="3"/>
    <feColorMatrix values="0 0 0 0 0.5  0 0 0 0 0.3  0 0 0 0 0.1  0.5 0 0 0 -0.19"/>
  </filter>
  <rect width="800" height="500" filter="url(#rings)" opacity="0.62"/>
  <rect width="800" height="500" filter="url(#fibers)"/>
</svg>
