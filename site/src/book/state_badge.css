.waiting { background: light-dark(#dceaf8, #1d3550); color: light-dark(#173a5e, #b9d6f2); }
