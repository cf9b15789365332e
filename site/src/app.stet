import ./views/stage { Stage }

view Page() {
  <main>
    <h1>"Exact Change by Wire"</h1>
    <Stage/>
  </main>
}
