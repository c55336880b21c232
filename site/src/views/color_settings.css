svg { width: 100%; height: 24px; border-radius: 5px }
input[type="color"] { width: 100%; height: 26px; min-height: 0 }
