input { touch-action: pan-y pinch-zoom }
input::-webkit-slider-container { pointer-events: none }
