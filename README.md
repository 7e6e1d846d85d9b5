# Buy It Again Basket

A web page, written in Stet. Its tests and `stet run` need Node 22.15 or later.

    stet run --watch    # serves it at http://127.0.0.1:8080, and shows each change that you save
    stet test           # checks the code and runs its tests
    stet release        # writes the site to site/dist

- site/ is the page. There, src/app.stet is its code, src/app.tests has its tests, index.html has its title and style.css has its styles.
- `stet new src server` adds a server, if you need one. `stet run --watch` then serves the app at http://127.0.0.1:8081, and the release is out/main.
- package.stet limits what the page can access.
- AGENTS.md has instructions for coding agents. `stet doc first page` prints the guide to the language and to pages.
