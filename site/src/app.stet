import ./picture/school_map { SchoolMap }

view Page() {
  <main class="light"><SchoolMap/></main>
}
