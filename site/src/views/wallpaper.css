.wallpaper {
  width: 100vw;
  max-width: none;
  height: 100dvh;
  max-height: none;
  margin: 0;
  padding: 0;
  border: 0;
  border-radius: 0;
}

canvas { position: absolute; inset: 0; width: 100%; height: 100% }
.card { position: absolute; right: 16px; bottom: 16px; padding: 10px 14px }
label { display: flex; align-items: center; gap: 10px; white-space: nowrap }
