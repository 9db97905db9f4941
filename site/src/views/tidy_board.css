.picking { cursor: crosshair; touch-action: pinch-zoom; }
