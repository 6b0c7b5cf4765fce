import ./art/contortions { contortion }
import ./art/man { Costume, Man }
import ./art/ring { Ring }
import ./art/stance { Stance }
import ./rules/bills { bill }
import ./rules/poses { Pose }
import ./rules/shirt { Shirt }

view Page() {
  <main style.display="grid" style.grid-template-columns="repeat(5, 1fr)">
    for pose in Pose.all {
      <Ring label="The {pose.title}">
        <Man stance={contortion(pose)} costume={Costume { shirt: Shirt([pose]) }}/>
      </Ring>
    }
  </main>
}
