.recording { cursor: crosshair; touch-action: none; user-select: none; }
.moving { cursor: move; }
.erasing { cursor: cell; }

.invitation {
  position: absolute;
  inset: 0;
  display: grid;
  place-items: center;
  margin: 0;
  padding: 1rem;
  color: #66708a;
  font: italic 1.4rem Georgia, "Liberation Serif", serif;
  text-align: center;
  pointer-events: none;
}
