// The layout of one machine's part of the page.
import ./account { Account }
import ./question { Question }
import ./rectangles { Rectangles }
import ./setup { Figure }

pub view Heading(figure: Figure, title: Str, children: view()) {
  <header class="heading">
    <h2><small>"Figure {Int(figure)}"</small> {title}</h2>
    <p>children()</p>
  </header>
}

pub view Lesson(
  figure: Figure,
  title: Str,
  introduction: view(),
  picture: view(),
  controls: view(),
) {
  <section id={figure.name} class="lesson">
    <Heading figure={figure} title={title}>introduction()</Heading>
    <div class="sheet single">
      <div class="picture">picture()</div>
      <div class="controls">controls()</div>
      <div class="asking"><Question figure={figure}/></div>
      <Account figure={figure}/>
      <Rectangles figure={figure}/>
    </div>
  </section>
}
