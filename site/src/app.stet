import ./drawing/drawing { Drawing }

view Page() {
  <main><Drawing/></main>
}
